pump,status,age,last_ok
P-101,running,2000,
P-102,running,2870,
P-103,running,6390,
P-104,found_dead,4000,2000
P-105,failed,2560,
P-106,running,3090,
P-107,found_dead,8000,6000
P-108,failed,4130,
P-109,failed,8960,
P-110,running,6000,
P-111,running,2560,
P-112,running,5480,
P-113,running,2000,
P-114,failed,6130,
P-115,failed,4840,
P-116,running,6000,
P-117,running,2750,
P-118,failed,3080,
P-119,running,6000,
P-120,failed,6180,
P-121,running,5600,
P-122,running,10000,
P-123,failed,5510,
P-124,failed,8040,
P-125,running,4000,
P-126,running,3420,
P-127,failed,7110,
P-128,found_dead,6000,4000
P-129,failed,2610,
P-130,running,8880,
P-131,running,4000,
P-132,running,9130,
P-133,running,7470,
P-134,found_dead,12000,10000
P-135,failed,7590,
P-136,failed,3100,
P-137,found_dead,10000,8000
P-138,running,5420,
P-139,failed,6830,
P-140,found_dead,4000,2000
