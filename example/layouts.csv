source,kind,size
east,name,22
west,codes,2
north,whole,22
