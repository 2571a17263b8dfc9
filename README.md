# Robotic Survey Instrument

A TCP server that plays a total station on a made-up lot, so that field software can be tried indoors.
