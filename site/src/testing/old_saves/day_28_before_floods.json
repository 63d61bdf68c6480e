{"valley":"sweetwater","day":28,"railway":{"track":{"laid":[[{"west":{"column":2,"row":4},"east":{"column":4,"row":4}},1],[{"west":{"column":4,"row":4},"east":{"column":6,"row":4}},1],[{"west":{"column":6,"row":4},"east":{"column":8,"row":4}},1],[{"west":{"column":8,"row":4},"east":{"column":9,"row":5}},1],[{"west":{"column":9,"row":5},"east":{"column":11,"row":5}},1],[{"west":{"column":11,"row":5},"east":{"column":13,"row":5}},1],[{"west":{"column":13,"row":5},"east":{"column":15,"row":5}},1],[{"west":{"column":15,"row":5},"east":{"column":16,"row":6}},1]],"in_shed":22},"train":{"head":{"column":2,"row":4},"middle":{"column":4,"row":4},"tail":{"column":6,"row":4}},"laid_today":[],"lifted_today":[]},"plots":[[{"column":10,"row":4},{"grower":"amara","days_to_cut":3}],[{"column":11,"row":3},{"grower":"amara","days_to_cut":3}],[{"column":12,"row":4},{"grower":"amara","days_to_cut":4}],[{"column":13,"row":3},{"grower":"amara","days_to_cut":4}],[{"column":8,"row":6},{"grower":"baptiste","days_to_cut":5}],[{"column":10,"row":6},{"grower":"baptiste","days_to_cut":5}],[{"column":9,"row":7},{"grower":"baptiste","days_to_cut":6}],[{"column":11,"row":7},{"grower":"baptiste","days_to_cut":6}],[{"column":3,"row":1},{"grower":"chandra","days_to_cut":7}],[{"column":5,"row":1},{"grower":"chandra","days_to_cut":7}],[{"column":4,"row":0},{"grower":"chandra","days_to_cut":8}],[{"column":6,"row":0},{"grower":"chandra","days_to_cut":8}],[{"column":19,"row":7},{"grower":"devi","days_to_cut":9}],[{"column":18,"row":8},{"grower":"devi","days_to_cut":9}],[{"column":21,"row":7},{"grower":"devi","days_to_cut":10}],[{"column":20,"row":8},{"grower":"devi","days_to_cut":10}],[{"column":18,"row":0},{"grower":"esteban","days_to_cut":11}],[{"column":19,"row":1},{"grower":"esteban","days_to_cut":11}],[{"column":20,"row":0},{"grower":"esteban","days_to_cut":12}],[{"column":21,"row":1},{"grower":"esteban","days_to_cut":12}],[{"column":8,"row":2},{"grower":"farida","days_to_cut":13}],[{"column":9,"row":1},{"grower":"farida","days_to_cut":13}],[{"column":10,"row":2},{"grower":"farida","days_to_cut":14}],[{"column":11,"row":1},{"grower":"farida","days_to_cut":14}],[{"column":2,"row":6},{"grower":"gopal","days_to_cut":15}],[{"column":4,"row":6},{"grower":"gopal","days_to_cut":15}],[{"column":1,"row":7},{"grower":"gopal","days_to_cut":1}],[{"column":3,"row":7},{"grower":"gopal","days_to_cut":1}],[{"column":19,"row":3},{"grower":"hana","days_to_cut":2}],[{"column":20,"row":4},{"grower":"hana","days_to_cut":2}],[{"column":21,"row":3},{"grower":"hana","days_to_cut":3}],[{"column":22,"row":4},{"grower":"hana","days_to_cut":3}]],"waiting":[{"hex":{"column":21,"row":7},"grower":"devi","cut_on":23},{"hex":{"column":20,"row":8},"grower":"devi","cut_on":23},{"hex":{"column":18,"row":0},"grower":"esteban","cut_on":24},{"hex":{"column":19,"row":1},"grower":"esteban","cut_on":24},{"hex":{"column":20,"row":0},"grower":"esteban","cut_on":25},{"hex":{"column":21,"row":1},"grower":"esteban","cut_on":25},{"hex":{"column":8,"row":2},"grower":"farida","cut_on":26},{"hex":{"column":9,"row":1},"grower":"farida","cut_on":26},{"hex":{"column":10,"row":2},"grower":"farida","cut_on":27},{"hex":{"column":11,"row":1},"grower":"farida","cut_on":27},{"hex":{"column":2,"row":6},"grower":"gopal","cut_on":28},{"hex":{"column":4,"row":6},"grower":"gopal","cut_on":28}],"aboard":[],"receipts":[{"load":{"hex":{"column":10,"row":4},"grower":"amara","cut_on":1},"sacks":0},{"load":{"hex":{"column":11,"row":3},"grower":"amara","cut_on":1},"sacks":0},{"load":{"hex":{"column":12,"row":4},"grower":"amara","cut_on":2},"sacks":0},{"load":{"hex":{"column":13,"row":3},"grower":"amara","cut_on":2},"sacks":0},{"load":{"hex":{"column":8,"row":6},"grower":"baptiste","cut_on":3},"sacks":0},{"load":{"hex":{"column":10,"row":6},"grower":"baptiste","cut_on":3},"sacks":0},{"load":{"hex":{"column":9,"row":7},"grower":"baptiste","cut_on":4},"sacks":0},{"load":{"hex":{"column":11,"row":7},"grower":"baptiste","cut_on":4},"sacks":0},{"load":{"hex":{"column":3,"row":1},"grower":"chandra","cut_on":5},"sacks":0},{"load":{"hex":{"column":5,"row":1},"grower":"chandra","cut_on":5},"sacks":0},{"load":{"hex":{"column":4,"row":0},"grower":"chandra","cut_on":6},"sacks":0},{"load":{"hex":{"column":6,"row":0},"grower":"chandra","cut_on":6},"sacks":0},{"load":{"hex":{"column":19,"row":7},"grower":"devi","cut_on":7},"sacks":0},{"load":{"hex":{"column":18,"row":8},"grower":"devi","cut_on":7},"sacks":0},{"load":{"hex":{"column":21,"row":7},"grower":"devi","cut_on":8},"sacks":0},{"load":{"hex":{"column":20,"row":8},"grower":"devi","cut_on":8},"sacks":0},{"load":{"hex":{"column":18,"row":0},"grower":"esteban","cut_on":9},"sacks":0},{"load":{"hex":{"column":19,"row":1},"grower":"esteban","cut_on":9},"sacks":0},{"load":{"hex":{"column":20,"row":0},"grower":"esteban","cut_on":10},"sacks":0},{"load":{"hex":{"column":21,"row":1},"grower":"esteban","cut_on":10},"sacks":0},{"load":{"hex":{"column":8,"row":2},"grower":"farida","cut_on":11},"sacks":0},{"load":{"hex":{"column":9,"row":1},"grower":"farida","cut_on":11},"sacks":0},{"load":{"hex":{"column":10,"row":2},"grower":"farida","cut_on":12},"sacks":0},{"load":{"hex":{"column":11,"row":1},"grower":"farida","cut_on":12},"sacks":0},{"load":{"hex":{"column":2,"row":6},"grower":"gopal","cut_on":13},"sacks":0},{"load":{"hex":{"column":4,"row":6},"grower":"gopal","cut_on":13},"sacks":0},{"load":{"hex":{"column":1,"row":7},"grower":"gopal","cut_on":14},"sacks":0},{"load":{"hex":{"column":3,"row":7},"grower":"gopal","cut_on":14},"sacks":0},{"load":{"hex":{"column":19,"row":3},"grower":"hana","cut_on":15},"sacks":0},{"load":{"hex":{"column":20,"row":4},"grower":"hana","cut_on":15},"sacks":0},{"load":{"hex":{"column":10,"row":4},"grower":"amara","cut_on":16},"sacks":0},{"load":{"hex":{"column":11,"row":3},"grower":"amara","cut_on":16},"sacks":0},{"load":{"hex":{"column":21,"row":3},"grower":"hana","cut_on":16},"sacks":0},{"load":{"hex":{"column":22,"row":4},"grower":"hana","cut_on":16},"sacks":0},{"load":{"hex":{"column":12,"row":4},"grower":"amara","cut_on":17},"sacks":0},{"load":{"hex":{"column":13,"row":3},"grower":"amara","cut_on":17},"sacks":0},{"load":{"hex":{"column":8,"row":6},"grower":"baptiste","cut_on":18},"sacks":0},{"load":{"hex":{"column":10,"row":6},"grower":"baptiste","cut_on":18},"sacks":0},{"load":{"hex":{"column":9,"row":7},"grower":"baptiste","cut_on":19},"sacks":0},{"load":{"hex":{"column":11,"row":7},"grower":"baptiste","cut_on":19},"sacks":0},{"load":{"hex":{"column":3,"row":1},"grower":"chandra","cut_on":20},"sacks":0},{"load":{"hex":{"column":5,"row":1},"grower":"chandra","cut_on":20},"sacks":0},{"load":{"hex":{"column":4,"row":0},"grower":"chandra","cut_on":21},"sacks":0},{"load":{"hex":{"column":6,"row":0},"grower":"chandra","cut_on":21},"sacks":0},{"load":{"hex":{"column":19,"row":7},"grower":"devi","cut_on":22},"sacks":0},{"load":{"hex":{"column":18,"row":8},"grower":"devi","cut_on":22},"sacks":0}],"villages":[{"platform":{"west":{"column":15,"row":5},"east":{"column":16,"row":6}},"families":1,"cottages":2,"is_ruin":false},{"platform":{"west":{"column":8,"row":4},"east":{"column":9,"row":5}},"families":1,"cottages":2,"is_ruin":false}],"market":{"parties":[{"sent":1,"waiting":1,"aboard":0,"arrived":0,"missed":0},{"sent":1,"waiting":1,"aboard":0,"arrived":0,"missed":0}],"earlier":[{"sent":2,"waiting":0,"aboard":0,"arrived":0,"missed":2},{"sent":2,"waiting":0,"aboard":0,"arrived":0,"missed":2},{"sent":1,"waiting":0,"aboard":0,"arrived":0,"missed":1},{"sent":1,"waiting":0,"aboard":0,"arrived":0,"missed":1},{"sent":1,"waiting":0,"aboard":0,"arrived":0,"missed":1},{"sent":1,"waiting":0,"aboard":0,"arrived":0,"missed":1},{"sent":1,"waiting":0,"aboard":0,"arrived":0,"missed":1},{"sent":1,"waiting":0,"aboard":0,"arrived":0,"missed":1}]}}
