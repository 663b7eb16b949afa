# Laser Minutes Meter

An HTTP service that prices laser cutter jobs from their cutting paths, and charges members for
machine time and tube wear against a monthly allowance.
