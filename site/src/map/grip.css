.grip { stroke: transparent; outline: none; cursor: ns-resize; }
