
3133485873 8379 16 2 5190
