{
 "verdicts": {
  "06648f0fb3cedb79fa490b86193b98df": "same",
  "06648f0fb3bf3be4f257a7898c4f1e23": "same",
  "06648f0fb3e263181d393f4805fa7637": "different",
  "06648f0fb401a3eead3a52c450b63442": "unreviewed",
  "06648f0fb420e33e6cffe4c956867c95": "unreviewed"
 },
 "statuses": [
  "closed",
  "ready",
  "kept",
  "open",
  "in_review",
  "in_review",
  "canceled",
  "in_review",
  "in_review"
 ],
 "namesakes": [
  {
   "typed": {
    "name": "nguyen thi lan"
   },
   "found": [
    "Nguyễn Thị Lan"
   ]
  },
  {
   "typed": {
    "name": "Nguyễn Lan"
   },
   "found": [
    "Nguyễn Thị Lan"
   ]
  },
  {
   "typed": {
    "name": "Lan Nguyen"
   },
   "found": [
    "Nguyễn Thị Lan"
   ]
  },
  {
   "typed": {
    "name": "Nguyễn Thị Ngọc Lan"
   },
   "found": [
    "Nguyễn Thị Lan"
   ]
  },
  {
   "typed": {
    "name": "Bà Nguyễn Thị Lan"
   },
   "found": [
    "Nguyễn Thị Lan"
   ]
  },
  {
   "typed": {
    "name": "Dì Nguyễn Lan"
   },
   "found": [
    "Nguyễn Thị Lan"
   ]
  },
  {
   "typed": {
    "name": "TRẦN VĂN HÙNG."
   },
   "found": [
    "Tran Van Hung"
   ]
  },
  {
   "typed": {
    "name": "Trần Văn Hưng"
   },
   "found": [
    "Tran Van Hung"
   ]
  },
  {
   "typed": {
    "name": "Trần Văn Hùng"
   },
   "found": [
    "Tran Van Hung"
   ]
  },
  {
   "typed": {
    "name": "Anh Trần Văn Hùng"
   },
   "found": [
    "Tran Van Hung"
   ]
  },
  {
   "typed": {
    "name": "Đỗ Văn Nam"
   },
   "found": [
    "Nam Do",
    "Ông Đỗ Văn Nam"
   ]
  },
  {
   "typed": {
    "name": "Ðỗ Văn Nam"
   },
   "found": [
    "Nam Do",
    "Ông Đỗ Văn Nam"
   ]
  },
  {
   "typed": {
    "name": "Chị Đỗ Văn Nam"
   },
   "found": [
    "Nam Do",
    "Ông Đỗ Văn Nam"
   ]
  },
  {
   "typed": {
    "name": "Ông Ông Đỗ Nam"
   },
   "found": [
    "Ông Đỗ Văn Nam"
   ]
  },
  {
   "typed": {
    "name": "Lê Mĩ Hoà"
   },
   "found": [
    "Lê Mỹ Hòa"
   ]
  },
  {
   "typed": {
    "name": "Cô Hoàng Yến"
   },
   "found": [
    "Hoàng Thị Yến",
    "Cô Hoàng Thị Yến"
   ]
  },
  {
   "typed": {
    "name": "Trần Văn Hùng",
    "birth_year": 1969,
    "district": "Gò Vấp"
   },
   "found": [
    "Tran Van Hung"
   ]
  },
  {
   "typed": {
    "name": "Trần Văn Hùng",
    "birth_year": 1990,
    "district": "Huyện Ba Vì, Hà Nội"
   },
   "found": [
    "Tran Van Hung"
   ]
  },
  {
   "typed": {
    "name": "Trần Văn Hùng",
    "birth_year": 1990,
    "district": "Ba Vi - Ha Noi"
   },
   "found": [
    "Tran Van Hung"
   ]
  },
  {
   "typed": {
    "name": "Trần Văn Hùng",
    "birth_year": 1990,
    "district": ""
   },
   "found": [
    "Tran Van Hung"
   ]
  }
 ]
}
