{"trials":[{"recipe":"bourbon","average":{"lightness":6471,"redness":-73,"yellowness":762},"guess":{"warmth":678,"light":536},"gaps":{"large":{"warmth":101,"light":146},"dark":{"warmth":97,"light":-316},"central":{"warmth":-323,"light":224},"clustered":{"warmth":101,"light":180}}},{"recipe":"caturra","average":{"lightness":6723,"redness":-218,"yellowness":761},"guess":{"warmth":573,"light":647},"gaps":{"large":{"warmth":335,"light":126},"dark":{"warmth":-107,"light":-166},"central":{"warmth":106,"light":-82},"clustered":{"warmth":100,"light":-79}}},{"recipe":"geisha","average":{"lightness":4761,"redness":121,"yellowness":672},"guess":{"warmth":753,"light":256},"gaps":{"large":{"warmth":-90,"light":88},"dark":{"warmth":-114,"light":-168},"central":{"warmth":334,"light":120},"clustered":{"warmth":114,"light":-74}}},{"recipe":"java","average":{"lightness":5584,"redness":-189,"yellowness":689},"guess":{"warmth":529,"light":353},"gaps":{"large":{"warmth":-329,"light":236},"dark":{"warmth":104,"light":-321},"central":{"warmth":-98,"light":-170},"clustered":{"warmth":106,"light":140}}},{"recipe":"kent","average":{"lightness":5606,"redness":13,"yellowness":715},"guess":{"warmth":710,"light":424},"gaps":{"large":{"warmth":111,"light":-83},"dark":{"warmth":-95,"light":-164},"central":{"warmth":-322,"light":-119},"clustered":{"warmth":-105,"light":76}}},{"recipe":"mokka","average":{"lightness":5323,"redness":-179,"yellowness":672},"guess":{"warmth":518,"light":301},"gaps":{"large":{"warmth":321,"light":-235},"dark":{"warmth":120,"light":-325},"central":{"warmth":104,"light":153},"clustered":{"warmth":-98,"light":-159}}},{"recipe":"pacamara","average":{"lightness":6561,"redness":-5,"yellowness":776},"guess":{"warmth":739,"light":549},"gaps":{"large":{"warmth":-87,"light":-173},"dark":{"warmth":109,"light":-337},"central":{"warmth":319,"light":-245},"clustered":{"warmth":-116,"light":-150}}},{"recipe":"typica","average":{"lightness":7247,"redness":-341,"yellowness":781},"guess":{"warmth":499,"light":752},"gaps":{"large":{"warmth":-325,"light":-127},"dark":{"warmth":-111,"light":-173},"central":{"warmth":-103,"light":85},"clustered":{"warmth":-110,"light":83}}},{"recipe":"bourbon","average":{"lightness":6966,"redness":-67,"yellowness":796},"guess":{"warmth":715,"light":624},"gaps":{"large":{"warmth":105,"light":146},"dark":{"warmth":123,"light":-326},"central":{"warmth":-327,"light":248},"clustered":{"warmth":97,"light":165}}},{"recipe":"caturra","average":{"lightness":6732,"redness":-207,"yellowness":763},"guess":{"warmth":587,"light":652},"gaps":{"large":{"warmth":334,"light":127},"dark":{"warmth":-126,"light":-177},"central":{"warmth":96,"light":-83},"clustered":{"warmth":111,"light":-83}}},{"recipe":"geisha","average":{"lightness":4465,"redness":88,"yellowness":648},"guess":{"warmth":704,"light":195},"gaps":{"large":{"warmth":-98,"light":88},"dark":{"warmth":-113,"light":-167},"central":{"warmth":320,"light":119},"clustered":{"warmth":107,"light":-76}}},{"recipe":"java","average":{"lightness":5385,"redness":-133,"yellowness":682},"guess":{"warmth":569,"light":308},"gaps":{"large":{"warmth":-328,"light":240},"dark":{"warmth":112,"light":-327},"central":{"warmth":-101,"light":-160},"clustered":{"warmth":92,"light":156}}},{"recipe":"kent","average":{"lightness":5598,"redness":23,"yellowness":716},"guess":{"warmth":709,"light":421},"gaps":{"large":{"warmth":98,"light":-83},"dark":{"warmth":-111,"light":-166},"central":{"warmth":-321,"light":-120},"clustered":{"warmth":-92,"light":80}}},{"recipe":"mokka","average":{"lightness":5803,"redness":-260,"yellowness":694},"guess":{"warmth":481,"light":392},"gaps":{"large":{"warmth":323,"light":-243},"dark":{"warmth":117,"light":-331},"central":{"warmth":99,"light":151},"clustered":{"warmth":-105,"light":-163}}},{"recipe":"pacamara","average":{"lightness":6660,"redness":-43,"yellowness":778},"guess":{"warmth":718,"light":567},"gaps":{"large":{"warmth":-96,"light":-150},"dark":{"warmth":109,"light":-329},"central":{"warmth":328,"light":-244},"clustered":{"warmth":-98,"light":-170}}},{"recipe":"typica","average":{"lightness":6766,"redness":-246,"yellowness":760},"guess":{"warmth":551,"light":658},"gaps":{"large":{"warmth":-325,"light":-126},"dark":{"warmth":-120,"light":-166},"central":{"warmth":-110,"light":75},"clustered":{"warmth":-107,"light":82}}},{"recipe":"bourbon","average":{"lightness":6647,"redness":3,"yellowness":783},"guess":{"warmth":754,"light":565},"gaps":{"large":{"warmth":101,"light":158},"dark":{"warmth":119,"light":-329},"central":{"warmth":-310,"light":239},"clustered":{"warmth":106,"light":153}}},{"recipe":"caturra","average":{"lightness":7563,"redness":-340,"yellowness":802},"guess":{"warmth":517,"light":818},"gaps":{"large":{"warmth":328,"light":125},"dark":{"warmth":-134,"light":-171},"central":{"warmth":99,"light":-83},"clustered":{"warmth":92,"light":-84}}},{"recipe":"geisha","average":{"lightness":5073,"redness":59,"yellowness":685},"guess":{"warmth":714,"light":319},"gaps":{"large":{"warmth":-100,"light":79},"dark":{"warmth":-106,"light":-165},"central":{"warmth":332,"light":120},"clustered":{"warmth":102,"light":-78}}},{"recipe":"java","average":{"lightness":5441,"redness":-118,"yellowness":688},"guess":{"warmth":579,"light":317},"gaps":{"large":{"warmth":-328,"light":240},"dark":{"warmth":128,"light":-322},"central":{"warmth":-92,"light":-144},"clustered":{"warmth":98,"light":170}}},{"recipe":"kent","average":{"lightness":4668,"redness":81,"yellowness":661},"guess":{"warmth":707,"light":237},"gaps":{"large":{"warmth":96,"light":-79},"dark":{"warmth":-104,"light":-168},"central":{"warmth":-327,"light":-126},"clustered":{"warmth":-111,"light":79}}},{"recipe":"mokka","average":{"lightness":5451,"redness":-133,"yellowness":687},"guess":{"warmth":576,"light":322},"gaps":{"large":{"warmth":337,"light":-239},"dark":{"warmth":108,"light":-323},"central":{"warmth":102,"light":154},"clustered":{"warmth":-101,"light":-156}}},{"recipe":"pacamara","average":{"lightness":6367,"redness":-19,"yellowness":762},"guess":{"warmth":722,"light":505},"gaps":{"large":{"warmth":-93,"light":-146},"dark":{"warmth":119,"light":-325},"central":{"warmth":323,"light":-248},"clustered":{"warmth":-101,"light":-161}}},{"recipe":"typica","average":{"lightness":7582,"redness":-376,"yellowness":799},"guess":{"warmth":488,"light":821},"gaps":{"large":{"warmth":-336,"light":-123},"dark":{"warmth":-118,"light":-167},"central":{"warmth":-93,"light":79},"clustered":{"warmth":-104,"light":84}}}]}