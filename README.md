# River Gauging Cableway

A TCP server that plays the trolley, winch and current meter of a cableway above a made-up river.
