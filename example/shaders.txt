# Includes are looked for in these folders, in order. They needn't exist yet.
search overrides
search include

# A macro that the compiler defines by itself.
predefined VULKAN 100

# And one that it lacks.
undefined GL_ES

shader water water.frag
  switch FOG
  switch QUALITY 0 1 2
