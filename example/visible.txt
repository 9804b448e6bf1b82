water+FOG+QUALITY=2
