¯™baÁØóA2aÁØóE4e-13