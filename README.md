# samefile

Finds files with identical contents below a folder, and joins them as hard links.
