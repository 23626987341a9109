{"id":"6a3bb0b6-8104-4b93-a81b-70cc762ab8d1","sunset":{"number":1,"days_done":1,"potatoes":[{"grams":23,"patch":0,"spot":{"x":63,"y":-587},"water":17520,"loose":4416,"damage":0,"has_frozen":true,"sun":0},{"grams":32,"patch":0,"spot":{"x":148,"y":-555},"water":24774,"loose":6144,"damage":0,"has_frozen":true,"sun":0},{"grams":25,"patch":0,"spot":{"x":227,"y":-530},"water":19162,"loose":4800,"damage":0,"has_frozen":true,"sun":0},{"grams":34,"patch":0,"spot":{"x":74,"y":-674},"water":26384,"loose":6528,"damage":0,"has_frozen":true,"sun":0},{"grams":36,"patch":0,"spot":{"x":188,"y":-686},"water":28012,"loose":6912,"damage":0,"has_frozen":true,"sun":0},{"grams":33,"patch":0,"spot":{"x":275,"y":-637},"water":25598,"loose":6336,"damage":0,"has_frozen":true,"sun":0},{"grams":36,"patch":0,"spot":{"x":69,"y":-814},"water":28022,"loose":6912,"damage":0,"has_frozen":true,"sun":0},{"grams":23,"patch":0,"spot":{"x":162,"y":-793},"water":17584,"loose":4416,"damage":0,"has_frozen":true,"sun":0},{"grams":32,"patch":0,"spot":{"x":243,"y":-768},"water":24824,"loose":6144,"damage":0,"has_frozen":true,"sun":0},{"grams":30,"patch":0,"spot":{"x":333,"y":-737},"water":23222,"loose":5760,"damage":0,"has_frozen":true,"sun":0},{"grams":29,"patch":0,"spot":{"x":75,"y":-906},"water":22382,"loose":5568,"damage":0,"has_frozen":true,"sun":0},{"grams":37,"patch":0,"spot":{"x":152,"y":-907},"water":28826,"loose":7104,"damage":0,"has_frozen":true,"sun":0},{"grams":26,"patch":0,"spot":{"x":248,"y":-880},"water":19998,"loose":4992,"damage":0,"has_frozen":true,"sun":0},{"grams":30,"patch":0,"spot":{"x":322,"y":-879},"water":23226,"loose":5760,"damage":0,"has_frozen":true,"sun":0},{"grams":33,"patch":0,"spot":{"x":401,"y":-832},"water":25656,"loose":6336,"damage":0,"has_frozen":true,"sun":0},{"grams":53,"patch":1,"spot":{"x":338,"y":-446},"water":41371,"loose":10176,"damage":0,"has_frozen":true,"sun":0},{"grams":57,"patch":1,"spot":{"x":414,"y":-404},"water":44637,"loose":10944,"damage":0,"has_frozen":true,"sun":0},{"grams":45,"patch":1,"spot":{"x":463,"y":-326},"water":34959,"loose":8640,"damage":0,"has_frozen":true,"sun":0},{"grams":46,"patch":1,"spot":{"x":413,"y":-560},"water":35702,"loose":8832,"damage":0,"has_frozen":true,"sun":0},{"grams":47,"patch":1,"spot":{"x":481,"y":-477},"water":36547,"loose":9024,"damage":0,"has_frozen":true,"sun":0},{"grams":52,"patch":1,"spot":{"x":566,"y":-392},"water":40637,"loose":9984,"damage":0,"has_frozen":true,"sun":0},{"grams":42,"patch":1,"spot":{"x":465,"y":-648},"water":32705,"loose":8064,"damage":0,"has_frozen":true,"sun":0},{"grams":57,"patch":1,"spot":{"x":548,"y":-606},"water":44586,"loose":10944,"damage":0,"has_frozen":true,"sun":0},{"grams":55,"patch":1,"spot":{"x":599,"y":-539},"water":42998,"loose":10560,"damage":0,"has_frozen":true,"sun":0},{"grams":51,"patch":1,"spot":{"x":660,"y":-474},"water":39810,"loose":9792,"damage":0,"has_frozen":true,"sun":0},{"grams":57,"patch":1,"spot":{"x":531,"y":-748},"water":44643,"loose":10944,"damage":0,"has_frozen":true,"sun":0},{"grams":53,"patch":1,"spot":{"x":599,"y":-707},"water":41413,"loose":10176,"damage":0,"has_frozen":true,"sun":0},{"grams":45,"patch":1,"spot":{"x":658,"y":-652},"water":34959,"loose":8640,"damage":0,"has_frozen":true,"sun":0},{"grams":47,"patch":1,"spot":{"x":701,"y":-600},"water":36556,"loose":9024,"damage":0,"has_frozen":true,"sun":0},{"grams":44,"patch":1,"spot":{"x":771,"y":-522},"water":34171,"loose":8448,"damage":0,"has_frozen":true,"sun":0},{"grams":73,"patch":2,"spot":{"x":522,"y":-239},"water":58400,"loose":14016,"damage":0,"has_frozen":true,"sun":0},{"grams":85,"patch":2,"spot":{"x":547,"y":-139},"water":68000,"loose":16320,"damage":0,"has_frozen":true,"sun":0},{"grams":75,"patch":2,"spot":{"x":575,"y":-62},"water":60000,"loose":14400,"damage":0,"has_frozen":true,"sun":0},{"grams":79,"patch":2,"spot":{"x":639,"y":-266},"water":63200,"loose":15168,"damage":0,"has_frozen":true,"sun":0},{"grams":69,"patch":2,"spot":{"x":662,"y":-166},"water":55200,"loose":13248,"damage":0,"has_frozen":true,"sun":0},{"grams":77,"patch":2,"spot":{"x":683,"y":-75},"water":61600,"loose":14784,"damage":0,"has_frozen":true,"sun":0},{"grams":69,"patch":2,"spot":{"x":727,"y":-319},"water":55200,"loose":13248,"damage":0,"has_frozen":true,"sun":0},{"grams":69,"patch":2,"spot":{"x":770,"y":-268},"water":55200,"loose":13248,"damage":0,"has_frozen":true,"sun":0},{"grams":80,"patch":2,"spot":{"x":785,"y":-177},"water":64000,"loose":15360,"damage":0,"has_frozen":true,"sun":0},{"grams":71,"patch":2,"spot":{"x":806,"y":-66},"water":56800,"loose":13632,"damage":0,"has_frozen":true,"sun":0},{"grams":86,"patch":2,"spot":{"x":828,"y":-399},"water":68800,"loose":16512,"damage":0,"has_frozen":true,"sun":0},{"grams":88,"patch":2,"spot":{"x":877,"y":-336},"water":70400,"loose":16896,"damage":0,"has_frozen":true,"sun":0},{"grams":77,"patch":2,"spot":{"x":901,"y":-236},"water":61600,"loose":14784,"damage":0,"has_frozen":true,"sun":0},{"grams":73,"patch":2,"spot":{"x":921,"y":-143},"water":58400,"loose":14016,"damage":0,"has_frozen":true,"sun":0},{"grams":75,"patch":2,"spot":{"x":922,"y":-69},"water":60000,"loose":14400,"damage":0,"has_frozen":true,"sun":0},{"grams":88,"patch":3,"spot":{"x":579,"y":68},"water":70400,"loose":16896,"damage":0,"has_frozen":true,"sun":0},{"grams":87,"patch":3,"spot":{"x":549,"y":135},"water":69600,"loose":16704,"damage":0,"has_frozen":true,"sun":0},{"grams":86,"patch":3,"spot":{"x":519,"y":234},"water":68800,"loose":16512,"damage":0,"has_frozen":true,"sun":0},{"grams":70,"patch":3,"spot":{"x":679,"y":80},"water":56000,"loose":13440,"damage":0,"has_frozen":true,"sun":0},{"grams":72,"patch":3,"spot":{"x":676,"y":169},"water":57600,"loose":13824,"damage":0,"has_frozen":true,"sun":0},{"grams":87,"patch":3,"spot":{"x":639,"y":276},"water":69600,"loose":16704,"damage":0,"has_frozen":true,"sun":0},{"grams":76,"patch":3,"spot":{"x":814,"y":61},"water":60800,"loose":14592,"damage":0,"has_frozen":true,"sun":0},{"grams":77,"patch":3,"spot":{"x":793,"y":169},"water":61600,"loose":14784,"damage":0,"has_frozen":true,"sun":0},{"grams":82,"patch":3,"spot":{"x":764,"y":269},"water":65600,"loose":15744,"damage":0,"has_frozen":true,"sun":0},{"grams":88,"patch":3,"spot":{"x":739,"y":322},"water":70400,"loose":16896,"damage":0,"has_frozen":true,"sun":0},{"grams":79,"patch":3,"spot":{"x":916,"y":80},"water":63200,"loose":15168,"damage":0,"has_frozen":true,"sun":0},{"grams":72,"patch":3,"spot":{"x":909,"y":143},"water":57600,"loose":13824,"damage":0,"has_frozen":true,"sun":0},{"grams":76,"patch":3,"spot":{"x":889,"y":223},"water":60800,"loose":14592,"damage":0,"has_frozen":true,"sun":0},{"grams":74,"patch":3,"spot":{"x":872,"y":311},"water":59200,"loose":14208,"damage":0,"has_frozen":true,"sun":0},{"grams":70,"patch":3,"spot":{"x":842,"y":410},"water":56000,"loose":13440,"damage":0,"has_frozen":true,"sun":0},{"grams":22,"patch":4,"spot":{"x":462,"y":340},"water":17042,"loose":4224,"damage":0,"has_frozen":true,"sun":0},{"grams":27,"patch":4,"spot":{"x":405,"y":411},"water":20824,"loose":5184,"damage":0,"has_frozen":true,"sun":0},{"grams":33,"patch":4,"spot":{"x":343,"y":471},"water":25622,"loose":6336,"damage":0,"has_frozen":true,"sun":0},{"grams":32,"patch":4,"spot":{"x":551,"y":401},"water":24866,"loose":6144,"damage":0,"has_frozen":true,"sun":0},{"grams":28,"patch":4,"spot":{"x":498,"y":485},"water":21620,"loose":5376,"damage":0,"has_frozen":true,"sun":0},{"grams":32,"patch":4,"spot":{"x":412,"y":568},"water":24816,"loose":6144,"damage":0,"has_frozen":true,"sun":0},{"grams":35,"patch":4,"spot":{"x":669,"y":467},"water":27276,"loose":6720,"damage":0,"has_frozen":true,"sun":0},{"grams":35,"patch":4,"spot":{"x":608,"y":555},"water":27258,"loose":6720,"damage":0,"has_frozen":true,"sun":0},{"grams":26,"patch":4,"spot":{"x":536,"y":601},"water":20010,"loose":4992,"damage":0,"has_frozen":true,"sun":0},{"grams":22,"patch":4,"spot":{"x":470,"y":655},"water":17038,"loose":4224,"damage":0,"has_frozen":true,"sun":0},{"grams":32,"patch":4,"spot":{"x":753,"y":518},"water":24868,"loose":6144,"damage":0,"has_frozen":true,"sun":0},{"grams":29,"patch":4,"spot":{"x":712,"y":607},"water":22448,"loose":5568,"damage":0,"has_frozen":true,"sun":0},{"grams":31,"patch":4,"spot":{"x":654,"y":656},"water":24062,"loose":5952,"damage":0,"has_frozen":true,"sun":0},{"grams":36,"patch":4,"spot":{"x":594,"y":696},"water":28082,"loose":6912,"damage":0,"has_frozen":true,"sun":0},{"grams":25,"patch":4,"spot":{"x":528,"y":753},"water":19246,"loose":4800,"damage":0,"has_frozen":true,"sun":0},{"grams":55,"patch":5,"spot":{"x":226,"y":542},"water":42923,"loose":10560,"damage":0,"has_frozen":true,"sun":0},{"grams":60,"patch":5,"spot":{"x":142,"y":555},"water":46935,"loose":11520,"damage":0,"has_frozen":true,"sun":0},{"grams":46,"patch":5,"spot":{"x":58,"y":561},"water":35633,"loose":8832,"damage":0,"has_frozen":true,"sun":0},{"grams":50,"patch":5,"spot":{"x":286,"y":623},"water":38914,"loose":9600,"damage":0,"has_frozen":true,"sun":0},{"grams":50,"patch":5,"spot":{"x":175,"y":680},"water":38911,"loose":9600,"damage":0,"has_frozen":true,"sun":0},{"grams":49,"patch":5,"spot":{"x":83,"y":703},"water":38096,"loose":9408,"damage":0,"has_frozen":true,"sun":0},{"grams":47,"patch":5,"spot":{"x":332,"y":725},"water":36547,"loose":9024,"damage":0,"has_frozen":true,"sun":0},{"grams":44,"patch":5,"spot":{"x":245,"y":757},"water":34123,"loose":8448,"damage":0,"has_frozen":true,"sun":0},{"grams":50,"patch":5,"spot":{"x":162,"y":785},"water":38953,"loose":9600,"damage":0,"has_frozen":true,"sun":0},{"grams":55,"patch":5,"spot":{"x":83,"y":810},"water":42971,"loose":10560,"damage":0,"has_frozen":true,"sun":0},{"grams":44,"patch":5,"spot":{"x":402,"y":834},"water":34168,"loose":8448,"damage":0,"has_frozen":true,"sun":0},{"grams":46,"patch":5,"spot":{"x":320,"y":880},"water":35750,"loose":8832,"damage":0,"has_frozen":true,"sun":0},{"grams":43,"patch":5,"spot":{"x":245,"y":878},"water":33371,"loose":8256,"damage":0,"has_frozen":true,"sun":0},{"grams":47,"patch":5,"spot":{"x":157,"y":910},"water":36514,"loose":9024,"damage":0,"has_frozen":true,"sun":0},{"grams":50,"patch":5,"spot":{"x":75,"y":939},"water":38905,"loose":9600,"damage":0,"has_frozen":true,"sun":0},{"grams":83,"patch":6,"spot":{"x":-56,"y":581},"water":67362,"loose":15936,"damage":0,"has_frozen":true,"sun":0},{"grams":86,"patch":6,"spot":{"x":-150,"y":554},"water":69798,"loose":16512,"damage":0,"has_frozen":true,"sun":0},{"grams":68,"patch":6,"spot":{"x":-237,"y":518},"water":55188,"loose":13056,"damage":0,"has_frozen":true,"sun":0},{"grams":80,"patch":6,"spot":{"x":-71,"y":673},"water":64928,"loose":15360,"damage":0,"has_frozen":true,"sun":0},{"grams":90,"patch":6,"spot":{"x":-171,"y":661},"water":73044,"loose":17280,"damage":0,"has_frozen":true,"sun":0},{"grams":92,"patch":6,"spot":{"x":-275,"y":616},"water":74668,"loose":17664,"damage":0,"has_frozen":true,"sun":0},{"grams":73,"patch":6,"spot":{"x":-74,"y":818},"water":59246,"loose":14016,"damage":0,"has_frozen":true,"sun":0},{"grams":81,"patch":6,"spot":{"x":-161,"y":793},"water":65740,"loose":15552,"damage":0,"has_frozen":true,"sun":0},{"grams":73,"patch":6,"spot":{"x":-261,"y":775},"water":59246,"loose":14016,"damage":0,"has_frozen":true,"sun":0},{"grams":71,"patch":6,"spot":{"x":-337,"y":718},"water":57624,"loose":13632,"damage":0,"has_frozen":true,"sun":0},{"grams":71,"patch":6,"spot":{"x":-80,"y":907},"water":57624,"loose":13632,"damage":0,"has_frozen":true,"sun":0},{"grams":85,"patch":6,"spot":{"x":-165,"y":916},"water":68986,"loose":16320,"damage":0,"has_frozen":true,"sun":0},{"grams":70,"patch":6,"spot":{"x":-234,"y":900},"water":56812,"loose":13440,"damage":0,"has_frozen":true,"sun":0},{"grams":82,"patch":6,"spot":{"x":-323,"y":851},"water":66550,"loose":15744,"damage":0,"has_frozen":true,"sun":0},{"grams":72,"patch":6,"spot":{"x":-396,"y":823},"water":58434,"loose":13824,"damage":0,"has_frozen":true,"sun":0},{"grams":26,"patch":7,"spot":{"x":-335,"y":457},"water":14727,"loose":4992,"damage":0,"has_frozen":true,"sun":0},{"grams":27,"patch":7,"spot":{"x":-413,"y":402},"water":15365,"loose":5184,"damage":0,"has_frozen":true,"sun":0},{"grams":28,"patch":7,"spot":{"x":-468,"y":355},"water":15966,"loose":5376,"damage":0,"has_frozen":true,"sun":0},{"grams":31,"patch":7,"spot":{"x":-414,"y":550},"water":17740,"loose":5952,"damage":0,"has_frozen":true,"sun":0},{"grams":28,"patch":7,"spot":{"x":-487,"y":491},"water":15967,"loose":5376,"damage":0,"has_frozen":true,"sun":0},{"grams":32,"patch":7,"spot":{"x":-548,"y":411},"water":18426,"loose":6144,"damage":0,"has_frozen":true,"sun":0},{"grams":32,"patch":7,"spot":{"x":-464,"y":666},"water":18390,"loose":6144,"damage":0,"has_frozen":true,"sun":0},{"grams":32,"patch":7,"spot":{"x":-534,"y":589},"water":18386,"loose":6144,"damage":0,"has_frozen":true,"sun":0},{"grams":26,"patch":7,"spot":{"x":-594,"y":555},"water":14761,"loose":4992,"damage":0,"has_frozen":true,"sun":0},{"grams":33,"patch":7,"spot":{"x":-658,"y":468},"water":19057,"loose":6336,"damage":0,"has_frozen":true,"sun":0},{"grams":23,"patch":7,"spot":{"x":-519,"y":760},"water":12986,"loose":4416,"damage":0,"has_frozen":true,"sun":0},{"grams":23,"patch":7,"spot":{"x":-590,"y":703},"water":12983,"loose":4416,"damage":0,"has_frozen":true,"sun":0},{"grams":33,"patch":7,"spot":{"x":-656,"y":643},"water":19050,"loose":6336,"damage":0,"has_frozen":true,"sun":0},{"grams":30,"patch":7,"spot":{"x":-711,"y":583},"water":17190,"loose":5760,"damage":0,"has_frozen":true,"sun":0},{"grams":23,"patch":7,"spot":{"x":-754,"y":543},"water":12978,"loose":4416,"damage":0,"has_frozen":true,"sun":0},{"grams":54,"patch":8,"spot":{"x":-533,"y":240},"water":41961,"loose":10368,"damage":0,"has_frozen":true,"sun":0},{"grams":57,"patch":8,"spot":{"x":-555,"y":153},"water":44385,"loose":10944,"damage":0,"has_frozen":true,"sun":0},{"grams":50,"patch":8,"spot":{"x":-579,"y":58},"water":38785,"loose":9600,"damage":0,"has_frozen":true,"sun":0},{"grams":52,"patch":8,"spot":{"x":-627,"y":265},"water":40337,"loose":9984,"damage":0,"has_frozen":true,"sun":0},{"grams":45,"patch":8,"spot":{"x":-672,"y":189},"water":34674,"loose":8640,"damage":0,"has_frozen":true,"sun":0},{"grams":47,"patch":8,"spot":{"x":-695,"y":92},"water":36322,"loose":9024,"damage":0,"has_frozen":true,"sun":0},{"grams":50,"patch":8,"spot":{"x":-730,"y":330},"water":38716,"loose":9600,"damage":0,"has_frozen":true,"sun":0},{"grams":49,"patch":8,"spot":{"x":-760,"y":245},"water":37886,"loose":9408,"damage":0,"has_frozen":true,"sun":0},{"grams":58,"patch":8,"spot":{"x":-787,"y":182},"water":45128,"loose":11136,"damage":0,"has_frozen":true,"sun":0},{"grams":48,"patch":8,"spot":{"x":-813,"y":92},"water":37101,"loose":9216,"damage":0,"has_frozen":true,"sun":0},{"grams":53,"patch":8,"spot":{"x":-835,"y":403},"water":41128,"loose":10176,"damage":0,"has_frozen":true,"sun":0},{"grams":54,"patch":8,"spot":{"x":-866,"y":311},"water":41907,"loose":10368,"damage":0,"has_frozen":true,"sun":0},{"grams":42,"patch":8,"spot":{"x":-894,"y":241},"water":32513,"loose":8064,"damage":0,"has_frozen":true,"sun":0},{"grams":52,"patch":8,"spot":{"x":-916,"y":150},"water":40280,"loose":9984,"damage":0,"has_frozen":true,"sun":0},{"grams":59,"patch":8,"spot":{"x":-916,"y":75},"water":45958,"loose":11328,"damage":0,"has_frozen":true,"sun":0},{"grams":48,"patch":9,"spot":{"x":-571,"y":-59},"water":37182,"loose":9216,"damage":0,"has_frozen":true,"sun":0},{"grams":51,"patch":9,"spot":{"x":-550,"y":-138},"water":39573,"loose":9792,"damage":0,"has_frozen":true,"sun":0},{"grams":55,"patch":9,"spot":{"x":-530,"y":-232},"water":42782,"loose":10560,"damage":0,"has_frozen":true,"sun":0},{"grams":50,"patch":9,"spot":{"x":-687,"y":-83},"water":38758,"loose":9600,"damage":0,"has_frozen":true,"sun":0},{"grams":59,"patch":9,"spot":{"x":-668,"y":-185},"water":45976,"loose":11328,"damage":0,"has_frozen":true,"sun":0},{"grams":59,"patch":9,"spot":{"x":-626,"y":-263},"water":45994,"loose":11328,"damage":0,"has_frozen":true,"sun":0},{"grams":57,"patch":9,"spot":{"x":-800,"y":-69},"water":44385,"loose":10944,"damage":0,"has_frozen":true,"sun":0},{"grams":55,"patch":9,"spot":{"x":-799,"y":-166},"water":42734,"loose":10560,"damage":0,"has_frozen":true,"sun":0},{"grams":58,"patch":9,"spot":{"x":-778,"y":-268},"water":45155,"loose":11136,"damage":0,"has_frozen":true,"sun":0},{"grams":56,"patch":9,"spot":{"x":-732,"y":-334},"water":43570,"loose":10752,"damage":0,"has_frozen":true,"sun":0},{"grams":58,"patch":9,"spot":{"x":-912,"y":-87},"water":45158,"loose":11136,"damage":0,"has_frozen":true,"sun":0},{"grams":53,"patch":9,"spot":{"x":-912,"y":-166},"water":41098,"loose":10176,"damage":0,"has_frozen":true,"sun":0},{"grams":42,"patch":9,"spot":{"x":-893,"y":-230},"water":32523,"loose":8064,"damage":0,"has_frozen":true,"sun":0},{"grams":58,"patch":9,"spot":{"x":-874,"y":-331},"water":45149,"loose":11136,"damage":0,"has_frozen":true,"sun":0},{"grams":51,"patch":9,"spot":{"x":-845,"y":-390},"water":39531,"loose":9792,"damage":0,"has_frozen":true,"sun":0},{"grams":87,"patch":10,"spot":{"x":-472,"y":-348},"water":69600,"loose":16704,"damage":0,"has_frozen":true,"sun":0},{"grams":72,"patch":10,"spot":{"x":-400,"y":-403},"water":57600,"loose":13824,"damage":0,"has_frozen":true,"sun":0},{"grams":92,"patch":10,"spot":{"x":-334,"y":-459},"water":73600,"loose":17664,"damage":0,"has_frozen":true,"sun":0},{"grams":77,"patch":10,"spot":{"x":-556,"y":-420},"water":61600,"loose":14784,"damage":0,"has_frozen":true,"sun":0},{"grams":84,"patch":10,"spot":{"x":-489,"y":-487},"water":67200,"loose":16128,"damage":0,"has_frozen":true,"sun":0},{"grams":80,"patch":10,"spot":{"x":-407,"y":-554},"water":64000,"loose":15360,"damage":0,"has_frozen":true,"sun":0},{"grams":79,"patch":10,"spot":{"x":-660,"y":-476},"water":63200,"loose":15168,"damage":0,"has_frozen":true,"sun":0},{"grams":81,"patch":10,"spot":{"x":-598,"y":-521},"water":64800,"loose":15552,"damage":0,"has_frozen":true,"sun":0},{"grams":89,"patch":10,"spot":{"x":-539,"y":-597},"water":71200,"loose":17088,"damage":0,"has_frozen":true,"sun":0},{"grams":92,"patch":10,"spot":{"x":-472,"y":-657},"water":73600,"loose":17664,"damage":0,"has_frozen":true,"sun":0},{"grams":81,"patch":10,"spot":{"x":-759,"y":-544},"water":64800,"loose":15552,"damage":0,"has_frozen":true,"sun":0},{"grams":77,"patch":10,"spot":{"x":-711,"y":-584},"water":61600,"loose":14784,"damage":0,"has_frozen":true,"sun":0},{"grams":74,"patch":10,"spot":{"x":-648,"y":-640},"water":59200,"loose":14208,"damage":0,"has_frozen":true,"sun":0},{"grams":78,"patch":10,"spot":{"x":-601,"y":-727},"water":62400,"loose":14976,"damage":0,"has_frozen":true,"sun":0},{"grams":89,"patch":10,"spot":{"x":-517,"y":-776},"water":71200,"loose":17088,"damage":0,"has_frozen":true,"sun":0},{"grams":24,"patch":11,"spot":{"x":-231,"y":-538},"water":18290,"loose":4608,"damage":0,"has_frozen":true,"sun":0},{"grams":30,"patch":11,"spot":{"x":-146,"y":-540},"water":23126,"loose":5760,"damage":0,"has_frozen":true,"sun":0},{"grams":23,"patch":11,"spot":{"x":-57,"y":-573},"water":17511,"loose":4416,"damage":0,"has_frozen":true,"sun":0},{"grams":34,"patch":11,"spot":{"x":-275,"y":-651},"water":26326,"loose":6528,"damage":0,"has_frozen":true,"sun":0},{"grams":25,"patch":11,"spot":{"x":-185,"y":-658},"water":19106,"loose":4800,"damage":0,"has_frozen":true,"sun":0},{"grams":22,"patch":11,"spot":{"x":-82,"y":-687},"water":16997,"loose":4224,"damage":0,"has_frozen":true,"sun":0},{"grams":27,"patch":11,"spot":{"x":-332,"y":-734},"water":20714,"loose":5184,"damage":0,"has_frozen":true,"sun":0},{"grams":37,"patch":11,"spot":{"x":-246,"y":-758},"water":28772,"loose":7104,"damage":0,"has_frozen":true,"sun":0},{"grams":26,"patch":11,"spot":{"x":-167,"y":-790},"water":19950,"loose":4992,"damage":0,"has_frozen":true,"sun":0},{"grams":33,"patch":11,"spot":{"x":-77,"y":-810},"water":25592,"loose":6336,"damage":0,"has_frozen":true,"sun":0},{"grams":22,"patch":11,"spot":{"x":-394,"y":-830},"water":16988,"loose":4224,"damage":0,"has_frozen":true,"sun":0},{"grams":30,"patch":11,"spot":{"x":-323,"y":-885},"water":23132,"loose":5760,"damage":0,"has_frozen":true,"sun":0},{"grams":35,"patch":11,"spot":{"x":-240,"y":-888},"water":27162,"loose":6720,"damage":0,"has_frozen":true,"sun":0},{"grams":24,"patch":11,"spot":{"x":-161,"y":-906},"water":18328,"loose":4608,"damage":0,"has_frozen":true,"sun":0},{"grams":25,"patch":11,"spot":{"x":-76,"y":-915},"water":19144,"loose":4800,"damage":0,"has_frozen":true,"sun":0}],"tallies":[{"squeezed":54656,"missteps":0},{"squeezed":0,"missteps":0},{"squeezed":0,"missteps":0},{"squeezed":0,"missteps":0},{"squeezed":0,"missteps":0}],"walker":{"position":8625,"is_clockwise":false,"pause":0}}}
