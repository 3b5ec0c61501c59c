
2916337329 7785 14 2 2737
