
2656672019 34584 13 3 33774
