101 scores 3, below 104 by MP3, above 102 by MP4
102 scores 4, below 101 by MP4, above none
103 scores 3, below 110 by MP4, above 102 by MP1
104 scores 2, below 118 by MP1, above 101 by MP3
105 scores 4, below 101 by MP4, above none
106 scores 3, below 111 by MP3, above 102 by MP2
107 scores 0, below none, above 117 by MP4
108 scores 4, below 109 by MP4, above none
109 scores 3, below 104 by MP3, above 108 by MP4
110 scores 2, below 118 by MP3, above 103 by MP4
111 scores 2, below 117 by MP1, above 120 by MP3
112 scores 4, below 113 by MP1, above none
113 scores 3, below 119 by MP3, above 112 by MP1
114 scores 1, below 107 by MP1, above 111 by MP4
115 scores 3, below 104 by MP3, above 116 by MP4
116 scores 4, below 115 by MP4, above none
117 scores 1, below 107 by MP4, above 111 by MP1
118 scores 1, below 107 by MP2, above 110 by MP3
119 scores 2, below 118 by MP4, above 103 by MP3
120 scores 3, below 111 by MP3, above 102 by MP2
201 scores 3, below 202 by MP2, above 203 by MP4
202 scores 2, below 217 by MP1, above 201 by MP2
203 scores 4, below 201 by MP4, above none
204 scores 4, below 205 by MP4, above none
205 scores 3, below 216 by MP1, above 204 by MP4
206 scores 0, below none, above 207 by MP2
207 scores 1, below 206 by MP2, above 212 by MP1
208 scores 3, below 213 by MP4, above 209 by MP2
209 scores 4, below 208 by MP2, above none
210 scores 2, below 215 by MP4, above 211 by MP3
211 scores 3, below 210 by MP3, above 203 by MP1
212 scores 2, below 215 by MP1, above 201 by MP3
213 scores 2, below 217 by MP1, above 201 by MP2
214 scores 4, below 201 by MP4, above none
215 scores 1, below 206 by MP2, above 216 by MP3
216 scores 2, below 215 by MP3, above 201 by MP1
217 scores 1, below 206 by MP3, above 213 by MP1
218 scores 0, below none, above 207 by MP2
219 scores 3, below 220 by MP4, above 203 by MP1
220 scores 2, below 215 by MP3, above 219 by MP4
301 scores 3, below 303 by MP2, above 305 by MP1
302 scores 4, below 304 by MP4, above none
303 scores 2, below 310 by MP4, above 301 by MP2
304 scores 3, below 318 by MP1, above 302 by MP4
305 scores 4, below 301 by MP1, above none
306 scores 0, below none, above 320 by MP4
307 scores 3, below 303 by MP1, above 302 by MP2
308 scores 2, below 317 by MP4, above 309 by MP3
309 scores 3, below 308 by MP3, above 302 by MP1
310 scores 1, below 306 by MP3, above 303 by MP4
311 scores 3, below 313 by MP1, above 312 by MP4
312 scores 4, below 311 by MP4, above none
313 scores 2, below 317 by MP3, above 311 by MP1
314 scores 1, below 306 by MP1, above 318 by MP1 MP2 MP3
315 scores 3, below 308 by MP1, above 302 by MP3
316 scores 3, below 308 by MP1, above 302 by MP3
317 scores 1, below 306 by MP2, above 308 by MP4
318 scores 2, below 310 by MP2, above 304 by MP1
319 scores 3, below 318 by MP1, above 305 by MP4
320 scores 1, below 306 by MP4, above 303 by MP3
401 scores 2, below 403 by MP1, above 402 by MP2
402 scores 3, below 401 by MP2, above none
403 scores 1, below 416 by MP3, above 401 by MP1
404 scores 0, below none, above 405 by MP1
405 scores 1, below 404 by MP1, above 407 by MP2
406 scores 1, below 404 by MP1, above 407 by MP2
407 scores 2, below 406 by MP2, above 402 by MP3
408 scores 1, below 404 by MP2, above 407 by MP1
409 scores 3, below 410 by MP1, above none
410 scores 2, below 415 by MP3, above 409 by MP1
411 scores 0, below none, above 405 by MP1
412 scores 3, below 418 by MP2, above none
413 scores 2, below 415 by MP1, above 414 by MP3
414 scores 3, below 413 by MP3, above none
415 scores 1, below 416 by MP2, above 413 by MP1
416 scores 0, below none, above 417 by MP1
417 scores 1, below 416 by MP1, above 418 by MP3
418 scores 2, below 417 by MP3, above 402 by MP2
501 scores 4, below 519 by MP5, above 502 by MP2
502 scores 5, below 514 by MP5, above none
503 scores 4, below 507 by MP3, above 502 by MP4
504 scores 2, below none, above 519 by MP4
505 scores 0, below none, above none
506 scores 4, below 519 by MP5, above 502 by MP2
507 scores 3, below 518 by MP5, above 508 by MP4
508 scores 4, below 507 by MP4, above 509 by MP3
509 scores 5, below 508 by MP3, above none
510 scores 4, below 511 by MP4, above 502 by MP1
511 scores 3, below 513 by MP2, above 510 by MP4
512 scores 3, below 513 by MP4, above 506 by MP1
513 scores 2, below none, above 512 by MP4
514 scores 4, below 519 by MP2, above 502 by MP5
515 scores 3, below 504 by MP4, above 506 by MP5
516 scores 5, below 514 by MP5, above none
517 scores 3, below 518 by MP3, above 503 by MP5
518 scores 2, below none, above 507 by MP5
519 scores 3, below 504 by MP4, above 501 by MP5
601 scores 2, below 614 by MP3, above 602 by MP2
602 scores 3, below 603 by MP3, above none
603 scores 2, below 614 by MP2, above 602 by MP3
604 scores 2, below 613 by MP3, above 602 by MP1
605 scores 0, below none, above 614 by MP1
606 scores 3, below 607 by MP2, above none
607 scores 2, below 608 by MP3, above 606 by MP2
608 scores 1, below 605 by MP1, above 607 by MP3
609 scores 0, below none, above 610 by MP1
610 scores 1, below 609 by MP1, above 601 by MP3
611 scores 2, below 613 by MP3, above 612 by MP1
612 scores 3, below 603 by MP3, above none
613 scores 1, below 609 by MP2, above 604 by MP3
614 scores 1, below 609 by MP1, above 601 by MP3
615 scores 2, below 613 by MP3, above 602 by MP1
