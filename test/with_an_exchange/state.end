
1942634802 9204 17 2 5245
