module wrongframes

go 1.22
