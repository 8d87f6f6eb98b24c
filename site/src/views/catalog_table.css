.prose { display: block; white-space: normal; overflow-wrap: anywhere; }
