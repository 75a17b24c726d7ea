// Sets out a brick wall around its doors and windows. All lengths are whole millimeters.
