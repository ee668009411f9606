shot,cavity,value
1,1,25.400
1,2,25.414
1,3,25.386
1,4,25.403
2,1,25.407
2,2,25.413
2,3,25.402
2,4,25.393
3,1,25.401
3,2,25.404
3,3,25.384
3,4,25.399
4,1,25.402
4,2,25.413
4,3,25.394
4,4,25.418
5,1,25.407
5,2,25.397
5,3,25.392
5,4,25.395
6,1,25.396
6,2,25.420
6,3,25.388
6,4,25.384
7,1,25.402
7,2,25.408
7,3,25.381
7,4,25.393
8,1,25.395
8,2,25.410
8,3,25.387
8,4,25.401
9,1,25.415
9,2,25.404
9,3,25.384
9,4,25.398
10,1,25.409
10,2,25.404
10,3,25.401
10,4,25.390
11,1,25.392
11,2,25.410
11,3,25.383
11,4,25.395
12,1,25.404
12,2,25.416
12,3,25.391
12,4,25.398
13,1,25.411
13,2,25.413
13,3,25.388
13,4,25.410
14,1,25.393
14,2,25.411
14,3,25.395
14,4,25.400
15,1,25.395
15,2,25.413
15,3,25.386
15,4,25.395
16,1,25.392
16,2,25.420
16,3,25.386
16,4,25.409
17,1,25.403
17,2,25.408
17,3,25.395
17,4,25.402
18,1,25.401
18,2,25.399
18,3,25.391
18,4,25.407
19,1,25.404
19,2,25.418
19,3,25.402
19,4,25.403
20,1,25.416
20,2,25.398
20,3,25.388
20,4,25.380
21,1,25.407
21,2,25.411
21,3,25.404
21,4,25.397
22,1,25.384
22,2,25.420
22,3,25.379
22,4,25.390
23,1,25.399
23,2,25.415
23,3,25.386
23,4,25.401
24,1,25.385
24,2,25.424
24,3,25.389
24,4,25.401
25,1,25.405
25,2,25.411
25,3,25.392
25,4,25.393
26,1,25.399
26,2,25.414
26,3,25.398
26,4,25.399
27,1,25.401
27,2,25.413
27,3,25.395
27,4,25.402
28,1,25.398
28,2,25.406
28,3,25.399
28,4,25.402
29,1,25.400
29,2,25.438
29,3,25.399
29,4,25.407
30,1,25.401
30,2,25.402
30,3,25.402
30,4,25.399
31,1,25.400
31,2,25.418
31,3,25.403
31,4,25.402
32,1,25.400
32,2,25.427
32,3,25.401
32,4,25.392
33,1,25.406
33,2,25.411
33,3,25.399
33,4,25.405
34,1,25.402
34,2,25.426
34,3,25.402
34,4,25.402
35,1,25.409
35,2,25.405
35,3,25.410
35,4,25.400
36,1,25.409
36,2,25.403
36,3,25.407
36,4,25.387
37,1,25.396
37,2,25.410
37,3,25.409
37,4,25.416
38,1,25.415
38,2,25.399
38,3,25.401
38,4,25.410
39,1,25.404
39,2,25.399
39,3,25.413
39,4,25.391
40,1,25.393
40,2,25.400
40,3,25.408
40,4,25.418
