/* A quarry is named after its file, which may be one long word. */
h2, p { overflow-wrap: anywhere; }
