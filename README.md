# Test Station Survey Desk

A TCP server for the test stations along a pipeline. SPEC.md says what it's for.

    stet build
    tmp/main --listen 127.0.0.1:7850 --data data
