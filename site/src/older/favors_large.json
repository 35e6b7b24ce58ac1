{"trials":[{"recipe":"bourbon","average":{"lightness":6413,"redness":-73,"yellowness":758},"guess":{"warmth":573,"light":601},"gaps":{"large":{"warmth":93,"light":153},"dark":{"warmth":108,"light":-319},"central":{"warmth":-318,"light":231},"clustered":{"warmth":110,"light":151}}},{"recipe":"caturra","average":{"lightness":7738,"redness":-311,"yellowness":817},"guess":{"warmth":506,"light":860},"gaps":{"large":{"warmth":331,"light":129},"dark":{"warmth":-138,"light":-175},"central":{"warmth":87,"light":-79},"clustered":{"warmth":110,"light":-87}}},{"recipe":"geisha","average":{"lightness":4555,"redness":105,"yellowness":656},"guess":{"warmth":575,"light":211},"gaps":{"large":{"warmth":-81,"light":80},"dark":{"warmth":-115,"light":-178},"central":{"warmth":334,"light":130},"clustered":{"warmth":111,"light":-90}}},{"recipe":"java","average":{"lightness":5447,"redness":-141,"yellowness":685},"guess":{"warmth":352,"light":430},"gaps":{"large":{"warmth":-331,"light":243},"dark":{"warmth":116,"light":-327},"central":{"warmth":-110,"light":-159},"clustered":{"warmth":86,"light":155}}},{"recipe":"kent","average":{"lightness":5293,"redness":11,"yellowness":694},"guess":{"warmth":584,"light":318},"gaps":{"large":{"warmth":107,"light":-83},"dark":{"warmth":-105,"light":-169},"central":{"warmth":-333,"light":-123},"clustered":{"warmth":-102,"light":79}}},{"recipe":"mokka","average":{"lightness":5691,"redness":-229,"yellowness":691},"guess":{"warmth":456,"light":358},"gaps":{"large":{"warmth":328,"light":-240},"dark":{"warmth":98,"light":-336},"central":{"warmth":96,"light":151},"clustered":{"warmth":-99,"light":-174}}},{"recipe":"pacamara","average":{"lightness":6587,"redness":-47,"yellowness":773},"guess":{"warmth":561,"light":561},"gaps":{"large":{"warmth":-87,"light":-147},"dark":{"warmth":122,"light":-313},"central":{"warmth":336,"light":-226},"clustered":{"warmth":-108,"light":-164}}},{"recipe":"typica","average":{"lightness":7458,"redness":-361,"yellowness":792},"guess":{"warmth":284,"light":741},"gaps":{"large":{"warmth":-315,"light":-123},"dark":{"warmth":-103,"light":-169},"central":{"warmth":-104,"light":82},"clustered":{"warmth":-99,"light":79}}}]}