#pragma once

vec3 add_fog(vec3 shade, float depth) {
  return mix(vec3(0.7), shade, exp(-0.02 * depth));
}
