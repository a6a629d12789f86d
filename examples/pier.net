# A new tower for valley.net.
antenna pier-1 pier 1-2

apart pier-1 town-1 2
apart pier-1 hill-1 1
