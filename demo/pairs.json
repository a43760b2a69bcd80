{"riser": "riser-meter"}
