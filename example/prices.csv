size,cpu_cores,memory_gib,disk_mb_s,monthly_price
small,2,4,80,30.40
medium,2,8,160,70.08
large,4,16,320,140.16
xlarge,8,32,640,280.32
