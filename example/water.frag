#version 450
layout(location = 0) in vec3 position;
layout(location = 0) out vec4 color;

#ifdef FOG
#include <fog.glsl>
#endif

void main() {
  vec3 shade = vec3(0.1, 0.3, 0.6);
#if QUALITY >= 2
  shade += 0.05 * sin(position.x * 40.0);
#endif
#ifdef FOG
  shade = add_fog(shade, length(position));
#endif
  color = vec4(shade, 1.0);
}
