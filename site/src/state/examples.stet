// The budgets that the page offers. A first visit opens with the first of them.

pub const maya_and_theo = """
  # What we earn
  Maya's pay -> Maya's tax: 1,050 a month, fixed
  Maya's pay -> Joint account: 4,150 a month
  Theo's pay -> Joint account: 3,100 a month
  Theo's pay -> Theo's tax: 700 a month, fixed
  Pottery sales -> Fun money: 4,800 a year

  # Where we put it
  Joint account -> Home: as needed
  Joint account -> Everyday: as needed
  Joint account -> Savings: 1,300 a month
  Joint account -> Fun money: 500 a month

  # What it pays for
  Home -> Rent: 2,300 a month, fixed
  Home -> Utilities: 340 a month, fixed
  Everyday -> Groceries: 900 a month
  Everyday -> Daycare: 950 a month, fixed
  Everyday -> Car: 400 a month
  Savings -> House deposit: 900 a month
  Savings -> Rainy day: 400 a month
  Fun money -> Eating out: 450 a month
  Fun money -> Portugal: 7,800 a year

  """

const freelancer = """
  # An uneven year, smoothed by paying myself a wage
  Design clients -> Studio: 58,400 a year
  Print shop -> Studio: 640 a month
  Evening class -> Checking: 380 every two weeks

  Studio -> Estimated tax: 3,450 a quarter, fixed
  Studio -> Desk rental: 310 a month, fixed
  Studio -> Software: 84.99 a month
  Studio -> Pension: 6,000 a year
  Studio -> Checking: 3,000 a month

  Checking -> Rent: 1,650 a month, fixed
  Checking -> Health cover: 465 a month, fixed
  Checking -> Credit card: 1,300 a month

  Credit card -> Groceries: 135 a week
  Credit card -> Nights out: 60 a week
  Credit card -> The dog: 145 a month
  Credit card -> Travel: 5,200 a year

  """

const retired = """
  Her pension -> Checking: 2,150 a month
  His pension -> Checking: 1,480 a month
  The lodger -> House fund: 700 a month
  Dividends -> Treats: 1,100 a quarter

  Checking -> House fund: 450 a month
  Checking -> Food: 160 a week
  Checking -> Doctors: 610 a month, fixed
  Checking -> Treats: 800 a month

  House fund -> Property tax: 4,300 a year, fixed
  House fund -> Heating: 210 a month, fixed
  House fund -> New roof: 11,000 a year
  Treats -> Camper van: 7,500 a year
  Treats -> Grandchildren: 350 a month
  Treats -> Garden: 2,300 a year

  """

pub data Example { key title: Text, text: Text }

pub const all = [
  Example { title: "Two paychecks", text: maya_and_theo },
  Example { title: "A freelancer", text: freelancer },
  Example { title: "Retired, with a leaky roof", text: retired },
  Example { title: "A blank page", text: "" },
]
