# For the demo only. Each line has a name, a role (1 operator, 2 valve, 3 meter) and a token.
ann 1 demo-token-for-ann
riser 2 demo-token-for-riser
riser-meter 3 demo-token-for-riser-meter
