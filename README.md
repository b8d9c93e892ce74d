# cabinet
Compiles a cabinet's panel relationships into a solving order, and then produces cut sizes and matching drill holes for any ordered size. It's a library for a C++ program to call, and it's still being built.
