.held { cursor: ns-resize; }
