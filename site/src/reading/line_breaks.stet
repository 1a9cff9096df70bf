// The characters that end a line.
