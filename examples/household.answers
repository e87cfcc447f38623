consent = yes
size = 3

name[1] = Ann
age[1] = 34
works[1] = yes
pay[1] = 2100

name[2] = Bo
age[2] = 9
relation[2] = child

name[3] = /refused
age[3] = 36
relation[3] = partner
works[3] = yes
pay[3] = /unknown
band[3] = middle

tenure = own
