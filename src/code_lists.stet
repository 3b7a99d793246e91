// Finds a warning's lists of additive codes, such as 220,223, which look like one number.
