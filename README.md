# Hymn and Tune Matcher

A TCP server that helps a hymnal committee find tunes for its texts.

    stet build
    tmp/main --listen 127.0.0.1:7000 --data data
