barcode,brand,name,quantity,warning
5000000000011,Hillside,Cream of tomato soup,400g,Contains milk
5000000000028,Hillside,Cream of tomato soup,800g,Contains milk
5000000000035,Hillside,Cream of chicken soup,400g,"Contains milk, wheat and celery"
5000000000042,Hillside,Tuna chunks in brine,4 x 145g,Contains fish
5000000000059,Hillside,Tuna chunks in sunflower oil,4 x 145g,Contains fish
5000000000066,Brook,Sparkling water,1.5 l,
5000000000073,Brook,Sparkling water,15 l,
5000000000080,Miller's,Gluten free white bread,1 1/2 lb,Contains egg. May contain lupin
5000000000097,Miller's,Gluten free brown bread,1 1/2 lb,Contains egg. May contain lupin
5000000000103,Miller's,Oat and quinoa bars with dark chocolate,6 x 35g,"Contains oats, milk and soy. May contain wheat, egg, sesame, tree nuts and peanuts"
