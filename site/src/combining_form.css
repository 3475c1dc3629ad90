.differences > li { margin: 0; }
