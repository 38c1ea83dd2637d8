.grip { stroke: transparent; outline: none; }
.grip, .held { cursor: ns-resize; }
