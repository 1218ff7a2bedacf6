# Laundry Sheet Folder

A simulated folding machine, for testing a laundry's packing software over TCP.
