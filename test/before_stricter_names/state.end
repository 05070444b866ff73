
1035093031 33201 52 2 5348
