# Shared grasp scoring service

Picking cells upload depth scenes of bins, and their controllers fetch ranked suction points.
