#version 300 es
// A shadow map has only depths.
void main() {}
