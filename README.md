# Triggered battery data feed

A broker for a battery test rig, as SPEC.md describes.

    stet build
    tmp/main --listen 127.0.0.1:9000 --cells 2 --temps 1
