# Command Uplink Desk

An HTTP service where a satellite team's operators queue commands for the next pass.
