{"valley":"sweetwater","day":11,"railway":{"track":{"laid":[[{"west":{"column":2,"row":4},"east":{"column":4,"row":4}},1],[{"west":{"column":4,"row":4},"east":{"column":6,"row":4}},1]],"in_shed":28},"train":{"head":{"column":2,"row":4},"middle":{"column":4,"row":4},"tail":{"column":6,"row":4}},"laid_today":[],"lifted_today":[]},"plots":[[{"column":10,"row":4},{"grower":"amara","days_to_cut":5}],[{"column":11,"row":3},{"grower":"amara","days_to_cut":5}],[{"column":12,"row":4},{"grower":"amara","days_to_cut":6}],[{"column":13,"row":3},{"grower":"amara","days_to_cut":6}],[{"column":8,"row":6},{"grower":"baptiste","days_to_cut":7}],[{"column":10,"row":6},{"grower":"baptiste","days_to_cut":7}],[{"column":9,"row":7},{"grower":"baptiste","days_to_cut":8}],[{"column":11,"row":7},{"grower":"baptiste","days_to_cut":8}],[{"column":3,"row":1},{"grower":"chandra","days_to_cut":9}],[{"column":5,"row":1},{"grower":"chandra","days_to_cut":9}],[{"column":4,"row":0},{"grower":"chandra","days_to_cut":10}],[{"column":6,"row":0},{"grower":"chandra","days_to_cut":10}],[{"column":19,"row":7},{"grower":"devi","days_to_cut":11}],[{"column":18,"row":8},{"grower":"devi","days_to_cut":11}],[{"column":21,"row":7},{"grower":"devi","days_to_cut":12}],[{"column":20,"row":8},{"grower":"devi","days_to_cut":12}],[{"column":18,"row":0},{"grower":"esteban","days_to_cut":13}],[{"column":19,"row":1},{"grower":"esteban","days_to_cut":13}],[{"column":20,"row":0},{"grower":"esteban","days_to_cut":14}],[{"column":21,"row":1},{"grower":"esteban","days_to_cut":14}],[{"column":8,"row":2},{"grower":"farida","days_to_cut":15}],[{"column":9,"row":1},{"grower":"farida","days_to_cut":15}],[{"column":10,"row":2},{"grower":"farida","days_to_cut":1}],[{"column":11,"row":1},{"grower":"farida","days_to_cut":1}],[{"column":2,"row":6},{"grower":"gopal","days_to_cut":2}],[{"column":4,"row":6},{"grower":"gopal","days_to_cut":2}],[{"column":1,"row":7},{"grower":"gopal","days_to_cut":3}],[{"column":3,"row":7},{"grower":"gopal","days_to_cut":3}],[{"column":19,"row":3},{"grower":"hana","days_to_cut":4}],[{"column":20,"row":4},{"grower":"hana","days_to_cut":4}],[{"column":21,"row":3},{"grower":"hana","days_to_cut":5}],[{"column":22,"row":4},{"grower":"hana","days_to_cut":5}]],"waiting":[{"hex":{"column":12,"row":4},"grower":"amara","cut_on":2},{"hex":{"column":13,"row":3},"grower":"amara","cut_on":2},{"hex":{"column":8,"row":6},"grower":"baptiste","cut_on":3},{"hex":{"column":10,"row":6},"grower":"baptiste","cut_on":3},{"hex":{"column":9,"row":7},"grower":"baptiste","cut_on":4},{"hex":{"column":11,"row":7},"grower":"baptiste","cut_on":4},{"hex":{"column":3,"row":1},"grower":"chandra","cut_on":5},{"hex":{"column":5,"row":1},"grower":"chandra","cut_on":5},{"hex":{"column":4,"row":0},"grower":"chandra","cut_on":6},{"hex":{"column":6,"row":0},"grower":"chandra","cut_on":6},{"hex":{"column":19,"row":7},"grower":"devi","cut_on":7},{"hex":{"column":18,"row":8},"grower":"devi","cut_on":7},{"hex":{"column":21,"row":7},"grower":"devi","cut_on":8},{"hex":{"column":20,"row":8},"grower":"devi","cut_on":8},{"hex":{"column":18,"row":0},"grower":"esteban","cut_on":9},{"hex":{"column":19,"row":1},"grower":"esteban","cut_on":9},{"hex":{"column":20,"row":0},"grower":"esteban","cut_on":10},{"hex":{"column":21,"row":1},"grower":"esteban","cut_on":10},{"hex":{"column":8,"row":2},"grower":"farida","cut_on":11},{"hex":{"column":9,"row":1},"grower":"farida","cut_on":11}],"aboard":[],"receipts":[{"load":{"hex":{"column":10,"row":4},"grower":"amara","cut_on":1},"sacks":0},{"load":{"hex":{"column":11,"row":3},"grower":"amara","cut_on":1},"sacks":0}],"villages":[{"platform":{"west":{"column":6,"row":4},"east":{"column":8,"row":4}},"families":0,"cottages":2,"days_served":0}]}
