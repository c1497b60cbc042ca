#version 300 es
// Puts a mesh in its place on the floor.

layout(location = 0) in vec4 position_and_seam;
layout(location = 1) in vec4 normal_and_leg;

uniform mat4 camera;
uniform vec4 placement;  // Where the mesh's origin goes, and then its angle.
uniform float scale;

out vec3 position;
out vec3 normal;
out float seam;
out float is_leg;

void main() {
  float c = cos(placement.w), s = sin(placement.w);
  mat3 spin = mat3(c, s, 0, -s, c, 0, 0, 0, 1);
  position = placement.xyz + spin * position_and_seam.xyz * scale;
  normal = spin * normal_and_leg.xyz;
  seam = position_and_seam.w;
  is_leg = normal_and_leg.w;
  gl_Position = camera * vec4(position.xzy, 1);
}
