# Last Ship Before Freeze-Up
A TCP console that chooses the building materials for an Arctic town's few supply ships. Connect to it, and type `help`.
