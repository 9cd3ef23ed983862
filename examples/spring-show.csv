Entry,Alder,Birch,Chen,Dubois,Eze,Flint
Peace rose,1,2,1,2,8,1
Bearded iris,2,1,2,4,6,1
Parrot tulip,3,3,4,1,7,1
Sweet pea,4,4,3,4,2,1
Tree peony,5,6,5,3,5,1
Auricula,6,5,7,4,1,1
Delphinium,7,7,6,8,4,1
Pheasant's eye,8,8,8,7,3,1
