/* A place's name may be one long word. */
.place { overflow-wrap: anywhere }
