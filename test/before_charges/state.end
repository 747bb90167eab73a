
2466834684 11419 29 2 5574
