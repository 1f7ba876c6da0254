
2795087462 36129 14 3 34317
