// Sorts rice as it pours past a line camera, for a sorter's C firmware to call.
