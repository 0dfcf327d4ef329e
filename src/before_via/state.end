
2829937142 6856 13 2 4144
