number,text
1,a
2,b
3,c
4,d
5,e
6,f
7,g
8,h
9,i
10,j
11,k
12,l
13,m
14,n
15,o
16,p
17,q
18,r
19,s
20,t
21,u
22,v
23,w
24,x
25,y
26,z
27,zero
28,one
29,two
30,three
31,four
32,five
33,six
34,seven
35,eight
36,nine
37,ten
38,eleven
39,twelve
40,thirteen
41,fourteen
42,fifteen
43,twenty
44,thirty
45,forty
46,fifty
47,hundred
48,thousand
49,point
50,half
51,times
52,grams
53,liter
54,liters
55,pounds
56,and
57,of
58,in
59,with
60,contains
61,may
62,contain
63,milk
64,wheat
65,celery
66,fish
67,egg
68,oats
69,soy
70,sesame
71,tree
72,nuts
73,peanuts
74,hillside
75,brook
76,millers
77,cream
78,tomato
79,chicken
80,soup
81,tuna
82,chunks
83,sunflower
84,oil
85,sparkling
86,water
87,gluten
88,free
89,white
90,brown
91,bread
92,oat
93,bars
94,dark
95,chocolate
96,allergy warning
97,may contain
98,gluten free
99,tree nuts
100,dark chocolate
