# Where to Cut the Cloth

A TCP server that reads flaws from moving wool cloth, and returns cut positions and grades before each spot passes the knife.
