li { margin: 0; }
