consent = yes
size = 2

name[1] = Ann
age[1] = 34
works[1] = yes
pay[1] = 2100

name[2] = Bo
age[2] = 9
relation[2] = child

tenure = own
