# Bus Firmware Flash Tracker

An HTTP service that tracks chunked firmware transfers to the devices on a simulated field bus.

    stet build
    tmp/main
