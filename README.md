# Endless Campaign Map Tiles

A UDP server that generates any patch of a hexagonal strategy map on demand.

    stet build
    tmp/main --listen 127.0.0.1:7400
