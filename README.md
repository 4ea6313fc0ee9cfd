# Master Curve Builder

An HTTP service that builds time-temperature master curves from uploaded frequency sweeps.
