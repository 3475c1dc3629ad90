.housemate-number { overflow-wrap: anywhere; }

/* The number moves to the next line whole, and breaks only if it's longer than a line. */
a { display: inline-block; }
