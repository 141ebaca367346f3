# Algebra Steps for Thirty

A classroom server that checks students' equation steps. One TCP connection is one classroom.

    stet build
    tmp/main --listen 127.0.0.1:7030
