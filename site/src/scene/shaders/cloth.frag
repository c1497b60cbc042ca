#version 300 es
// Lights the sofa and its rug with one lamp, and with daylight from above.
precision highp float;
precision highp sampler2DShadow;

in vec3 position;
in vec3 normal;
in float seam;
in float is_leg;

uniform vec3 eye, toward_lamp, cloth_color, leg_color;
uniform float sheen, grain;
uniform mat4 lamp, sky;
uniform sampler2DShadow lamp_map, sky_map;

out vec4 pixel;

const int taps = 12;
const mat2 golden_angle = mat2(-0.7374, 0.6755, -0.6755, -0.7374);

// How much of a disk round the point a light reaches. The taps spiral outward, and each pixel starts
// its spiral at a different angle, which hides how few there are. `slope` lifts the disk's rim toward
// the light, so that a rounded surface doesn't shade itself.
float share_lit(sampler2DShadow map, mat4 light, vec3 point, float radius, float slope) {
  vec3 center = (light * vec4(point.xzy, 1)).xyz * 0.5 + 0.5;
  float spread = radius * 0.5 * length(vec3(light[0].x, light[1].x, light[2].x));
  float start = 6.283 * fract(52.98 * fract(dot(gl_FragCoord.xy, vec2(0.0671, 0.00584))));
  vec2 direction = vec2(cos(start), sin(start));
  float lit = 0.0;
  for (int tap = 0; tap < taps; tap++) {
    lit += texture(map, center + vec3(direction, -slope) * spread * sqrt((float(tap) + 0.5) / float(taps)));
    direction = golden_angle * direction;
  }
  return lit / float(taps);
}

float speckle(vec3 point) {
  vec3 cell = fract(floor(point) * 0.1031);
  cell += dot(cell, cell.zyx + 31.32);
  return fract((cell.x + cell.y) * cell.z) - 0.5;
}

void main() {
  vec3 facing = normalize(normal);
  float lamplight = share_lit(lamp_map, lamp, position + facing * 4.5, 4.5, 0.0);
  float daylight = share_lit(sky_map, sky, position + facing * 7.0, 26.0, 0.3);
  lamplight *= max(dot(facing, toward_lamp), 0.0);
  daylight *= 0.75 + 0.25 * facing.z;

  float glancing = pow(1.0 - min(abs(dot(facing, normalize(eye - position))), 1.0), 2.5);
  float piping = 1.0 - smoothstep(0.02, 0.09, abs(seam));
  vec3 cloth = pow(cloth_color, vec3(2.2));
  cloth = cloth * (1.0 + grain * speckle(position * 1.1 + 0.37) - 0.25 * piping) + sqrt(cloth) * sheen * glancing;
  vec3 surface = mix(cloth, pow(leg_color, vec3(2.2)), is_leg);
  vec3 light = 0.16 + vec3(0.5, 0.51, 0.53) * daylight + vec3(0.62, 0.58, 0.52) * lamplight;
  pixel = vec4(pow(surface * light, vec3(1.0 / 2.2)), 1);
}
